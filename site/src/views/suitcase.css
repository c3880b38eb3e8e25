figure { margin: 0; padding-top: 1.6rem }

figcaption {
  margin-top: 0.7rem;
  color: var(--muted-foreground);
  font-size: 0.8rem;
  text-align: center;
}

.case {
  position: relative;
  padding: 1rem;
  border-radius: 1.4rem;
  outline: 1.5px dashed #e9c08d;
  outline-offset: -0.5rem;
  background:
    radial-gradient(circle at 0 0, #5b3219 2.9rem, transparent 2.95rem),
    radial-gradient(circle at 100% 0, #5b3219 2.9rem, transparent 2.95rem),
    radial-gradient(circle at 0 100%, #5b3219 2.9rem, transparent 2.95rem),
    radial-gradient(circle at 100% 100%, #5b3219 2.9rem, transparent 2.95rem),
    linear-gradient(#b06a35, #8d4f25);
  box-shadow: 0 0.6rem 1.1rem -0.5rem #3b1d0a99;
}

.case.overweight { box-shadow: 0 0 0 4px var(--alarm) }

/* The handle. */
.case::before {
  content: "";
  position: absolute;
  inset: auto 35% 100%;
  height: 1.6rem;
  border: 0.6rem solid #5b3219;
  border-bottom: 0;
  border-radius: 1.1rem 1.1rem 0 0;
}

.tag {
  position: absolute;
  top: -1.45rem;
  left: 63%;
  padding: 0.1rem 0.6rem 0.1rem 1.2rem;
  border-radius: 0.8rem 3px 3px 0.8rem;
  background: radial-gradient(circle at 0.6rem, #5b3219 0.18rem, #ffd874 0.22rem);
  color: #3b1d0a;
  font-size: 0.85rem;
  font-weight: 700;
  letter-spacing: 0.1em;
  rotate: 14deg;
  transform-origin: 0 50%;
}

.lining {
  position: relative;
  display: grid;
  place-items: center;
  aspect-ratio: 100 / 70;
  overflow: hidden;
  border-radius: 0.55rem;
  background:
    repeating-linear-gradient(45deg, #ffffff12 0 1px, transparent 1px 16px),
    repeating-linear-gradient(-45deg, #ffffff12 0 1px, transparent 1px 16px),
    #183f45;
  box-shadow: inset 0 0.3rem 1rem #000a;
  color: #d9ecea;
}

.tile {
  position: absolute;
  display: flex;
  container-type: size;
  clip-path: inset(1px round 5px);
}

.tile i { background: var(--paint) }
.tile .spare { background: repeating-linear-gradient(-45deg, #f4ead6 0 4px, #d6c6a6 4px 8px) }

.tile span {
  position: absolute;
  inset: 0;
  display: grid;
  opacity: 0;
  place-items: center;
  padding: 0.2rem;
  color: #1c1510;
  font-size: 0.75rem;
  font-weight: 700;
  line-height: 1.1;
  text-align: center;
}

@container (width >= 3rem) and (height >= 2rem) {
  .tile span { opacity: 1 }
}

@media (prefers-reduced-motion: no-preference) {
  .tile { transition: all 0.4s; animation: drop 0.4s ease-out }
}

@keyframes drop {
  from { translate: 0 -6rem; opacity: 0 }
}
