.conversation { display: flex; flex-direction: column; gap: .75rem; max-height: 28rem; margin: 0; padding: 0; overflow-y: auto; list-style: none }
.conversation li { display: grid; justify-items: start; gap: .125rem; max-width: 90%; margin: 0 }
.conversation li.mine { align-self: end; justify-items: end }
.conversation p { padding: .5rem .75rem; border-radius: .875rem; background: var(--muted); white-space: pre-line; overflow-wrap: anywhere }
.conversation .mine p { background: var(--tint) }
.conversation p.move { font-weight: 600 }
.conversation .mine p.move { background: var(--primary); color: var(--primary-foreground) }
.conversation small { color: var(--muted-foreground) }

.composer { display: grid; grid-template-columns: minmax(0, 1fr) auto; align-items: end; gap: .5rem }
.composer button { min-height: 2.375rem; align-self: end }
.composer textarea { display: block; width: 100%; min-height: 2.25rem }
