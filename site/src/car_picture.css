.car-picture {
  display: block;
  width: 100%;
  aspect-ratio: 5 / 3;
  object-fit: cover;
  background: linear-gradient(#f8dfbd, #fdf3e2);
}
.sun { fill: #fffaf0 }
.skyline { fill: #ecd0a8 }
.road { fill: #dcbf96 }

@media (prefers-color-scheme: dark) {
  .car-picture { background: linear-gradient(#2b3550, #7a6068) }
  .sun { fill: #e9dcc0 }
  .skyline { fill: #454259 }
  .road { fill: #33323f }
}
