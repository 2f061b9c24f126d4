// A car's first photo, or else a drawing in its shape and color, in front of Dubai's skyline.
import ../../share/cars { Body, Car }
import ../../src/photos { Photo }

pub view CarPicture(car: Car, cover: Photo?) {
  if cover is some(photo) {
    <img class="car-picture" src={source_of(photo)} alt="" loading="lazy"/>
  } else {
    <CarDrawing car={car}/>
  }
}

pub fn source_of(photo: Photo) -> Url { "/photos/{photo.car_id}/{photo.id}" }

table outline(body: Body) -> Literal {
  :sedan     => "M48 164l1-26q1-9 12-10l36-4q26-27 58-28h38q22 1 52 28l48 7q18 4 19 17v16q0 6-6 6H54q-6 0-6-6z"
  :suv       => "M52 162v-38l9-38q2-8 12-8h130q11 0 17 8l25 30 50 6q14 2 15 15v25q0 6-6 6H58q-6 0-6-6z"
  :hatchback => "M68 164v-30l20-34q5-8 16-9h80q20 1 54 34l42 8q16 4 17 17v14q0 6-6 6H74q-6 0-6-6z"
  :coupe     => "M48 166l-2-34 32-2q44-27 84-27h22q20 1 50 25l60 8q19 4 20 17v13q0 6-6 6H54q-6 0-6-6z"
  :pickup    => "M42 162v-44h92l4-32q1-7 9-7h62q10 0 16 8l22 30 54 5q14 2 15 15v25q0 6-6 6H48q-6 0-6-6z"
}

table windows(body: Body) -> Literal {
  :sedan     => "M112 125q20-21 44-22h12v22zM174 103h18q17 1 39 22h-57z"
  :suv       => "M64 116l7-29h42v29zM120 87h48v29h-48zM174 87h29q6 0 10 5l19 24h-58z"
  :hatchback => "M88 124l13-21q3-4 9-4h48v25zM164 99h19q15 1 40 25h-59z"
  :coupe     => "M108 128q22-15 44-18v18zM158 110h25q15 1 36 18h-61z"
  :pickup    => "M143 117l4-30h32v30zM185 87h23q6 0 10 5l17 25h-50z"
}

const skyline: Literal = "M0 186v-66h14v-18h16v30h8v-48h7v-10h4v10h7v56h12v-30h18v40h140v-48h14v-14h12v34h10v-26h5v-26h4v-24h3v-16l2-20 2 20v22h3v26h4v26h5v30h12v-52l18 10v40h10v-26h16v18h14v62z"

pub view CarDrawing(car: Car) {
  <svg
    class="car-picture"
    viewBox="0 0 360 216"
    preserveAspectRatio="xMidYMax slice"
    role="img"
    aria-label="Drawing: {car.color.label} {car.body.label}"
  >
    <circle class="sun" cx="218" cy="46" r="20"/>
    <path class="skyline" d={skyline}/>
    <rect class="road" y="184" width="360" height="32"/>
    <ellipse cx="180" cy="189" rx="140" ry="5" fill="#0003"/>
    <path d={outline(car.body)} fill={car.color.paint} stroke="#0005"/>
    <path d={windows(car.body)} fill="#476173"/>
    for x in [106, 256] {
      <circle cx="{x}" cy="167" r="22" fill="#1b1d21"/>
      <circle cx="{x}" cy="167" r="8" fill="#7d848d" stroke="#d3d7dc" stroke-width="7"/>
    }
  </svg>
}
