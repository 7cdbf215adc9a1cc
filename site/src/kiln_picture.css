/* It's always night here, whatever the page's colors, so that the fire shows. */
.kiln {
  --climb: 4.5rem;
  --footing: 3.75rem;
  --earth: #241a17;
  position: relative;
  display: flex;
  height: 16.5rem;
  margin-inline: 0;
  overflow: hidden;
  border-radius: var(--radius);
  background: linear-gradient(#141a33, #34305a 60%, #6b4152);
  color: #f6ebe0;
}
.kiln::before {
  content: "";
  position: absolute;
  inset: 1.25rem auto auto 6%;
  width: 1.75rem;
  height: 1.75rem;
  border-radius: 50%;
  box-shadow: inset .4rem -.25rem #f4e9c9;
}
.ridges { position: absolute; inset: auto 0 2rem; width: 100%; height: 75%; fill: #171a30; fill-opacity: .5 }

ol { position: relative; flex: 1; display: flex; min-width: 0; margin: 0; padding: 0; list-style: none }
li, .flue { display: flex; flex-direction: column; justify-content: end }
li { flex: 1; min-width: 0; margin: 0 }

.ground {
  position: relative;
  display: flex;
  flex-direction: column;
  justify-content: end;
  height: calc(var(--footing) + var(--climb) * var(--up) / 100);
  margin-inline-end: -1px;
  padding: 0 .25rem .6rem;
  border-top: 3px solid #4a352c;
  background: var(--earth);
  text-align: center;
  line-height: 1.3;
}
.ground > * { overflow: hidden; white-space: nowrap; text-overflow: ellipsis }
.caption { color: #c9b5a5; font-size: .8rem }

.vault {
  --brick: #5d514e;
  --heat: #463c3b;
  display: flex;
  justify-content: center;
  align-items: end;
  height: 5.5rem;
  margin-inline: 1px;
  border: 3px solid #00000038;
  border-bottom: 0;
  border-radius: 55% 45% 0 0 / 85% 70% 0 0;
  background:
    repeating-linear-gradient(to top, #0000 0 .62rem, #00000024 .62rem .7rem),
    radial-gradient(ellipse at 50% 100%, var(--heat), var(--brick) 78%);
  background-origin: border-box;
}
.stoke-hole {
  display: grid;
  place-items: center;
  width: min(2.6rem, 60%);
  height: 2.6rem;
  border-radius: 1.3rem 1.3rem 0 0;
  background: #191312;
}
.stoke-hole :global(svg) { width: 60%; height: 60% }

.heat-finished .vault { --brick: #6a2f24; --heat: #a83a1c }
.heat-finished .stoke-hole { background: #3d130c; color: #ffb48a }
.heat-burning .vault { --brick: #d24d16; --heat: #ffd15c; position: relative }
.heat-burning .vault::before { content: ""; position: absolute; inset: -3px; border-radius: inherit; box-shadow: 0 0 3rem .6rem #ff7a2ab3; animation: flicker 1.7s infinite alternate }
.heat-burning .stoke-hole { background: #fff6d6; color: #d9480f }
.heat-burning strong { color: #ffc66b }

/* The draft warms the next chamber up before anyone stokes it. */
.heat-burning + li .vault { --heat: #94502f }

.flue { --up: 100; position: relative; width: clamp(1.75rem, 6%, 4rem) }
.chimney { position: relative; width: 45%; height: 5.25rem; margin-inline: auto; border-top: 4px solid #3a302e; background: #5d514e }
.smoking i { position: absolute; inset: -1.2rem 0 auto; aspect-ratio: 1; border-radius: 50%; background: #d9d0d088; filter: blur(3px); animation: drift 4.5s linear infinite }
.smoking i:nth-child(2) { animation-delay: -1.5s }
.smoking i:nth-child(3) { animation-delay: -3s }

@keyframes flicker { to { opacity: .6 } }
@keyframes drift { to { translate: -3rem -1.5rem; scale: 2.2; opacity: 0 } }
@media (prefers-reduced-motion: reduce) { .heat-burning .vault::before, .smoking i { animation: none } }

@media (width < 40rem) {
  .kiln { --climb: 3rem; height: 11.5rem }
  .vault, .chimney { height: 3.5rem }
  .stoke-hole { height: 1.8rem }
  .crowded strong { display: none }
}

/* The board's lists and the record say all that a narrow chamber has no room for. */
.crowded { --footing: 4.75rem }
.crowded .ground > * { white-space: normal; max-height: 2.6em; font-size: .72rem }
@media (width < 56rem) {
  .caption { display: none }
  .ground strong { white-space: normal; max-height: 2.6em; font-size: .72rem; font-weight: 500 }
}
