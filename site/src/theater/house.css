.singer { fill: var(--refrain); color: var(--refrain); transition: fill 0.6s, color 0.6s }
.pleats, .eyes { fill: none; stroke: var(--glaze); stroke-width: 1.2 }
.eyes { stroke-width: 2 }
.arm { fill: none; stroke: currentColor; stroke-width: 4; stroke-linecap: round; stroke-linejoin: round; transform-origin: 8px -47px; transition: transform 0.8s }
.mask { fill: var(--cream) }
.mouth { fill: var(--glaze); transform-origin: 0 -55px }
.singing .arm { transform: rotate(-125deg) }
.singing .mouth { animation: mouth 240ms infinite alternate }
.singing .singer { animation: sway 960ms ease-in-out infinite alternate }

.spectator {
  fill: color-mix(in srgb, var(--refrain) 52%, var(--glaze));
  stroke: var(--glaze);
  stroke-width: 2;
  transition: fill 0.8s calc(var(--lag) * 5);
}

.hushed .spectator { fill: color-mix(in srgb, var(--refrain) 26%, var(--glaze)); transition-delay: var(--lag) }
.hushed .spectator.singing { fill: var(--refrain); animation: bob 480ms var(--lag) ease-in-out infinite alternate }

@keyframes mouth { to { transform: scaleY(3) } }
@keyframes sway { from { transform: skewX(-4deg) } to { transform: skewX(4deg) } }
@keyframes bob { to { transform: translateY(-6px) } }
