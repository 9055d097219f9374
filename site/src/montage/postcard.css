.postcard { margin: 0; padding: 0.9rem; border-radius: 6px; background: #fffaf0; color: var(--ink); box-shadow: 0 14px 40px #0008; rotate: -1deg; animation: deal 0.35s ease-out }
.postcard > svg { display: block; width: 100% }
figcaption { display: grid; align-content: center; gap: 0.15rem; min-height: 8.5rem; padding-top: 0.6rem; font-family: var(--font-heading); font-size: 1.15rem; line-height: 1.25; text-align: center }
figcaption p { margin: 0.1em 0 }
.reveal { color: var(--alarm); font-size: 1.7em; font-weight: 700; animation: appear 0.3s 1s backwards }
.right .reveal { color: var(--good) }
.punchline { font-style: italic; animation: appear 0.4s 1.7s backwards }

.from-one { --wallpaper: #f0d98d; --view: #3f86a8 }
.from-two { --wallpaper: #e5b3ab; --view: #8a5a52 }
.from-three { --wallpaper: #b4cfb0; --view: #6b7899 }
.from-four { --wallpaper: #b2c4df; --view: #3f7550 }
.wallpaper { fill: var(--wallpaper) }
.stripes { stroke: #fff3; stroke-width: 230; stroke-dasharray: 16 }
.floorboards { fill: #c9a57a }
.skirting { fill: var(--cream) }
.sky { fill: #d9f0f2 }
.sun { fill: var(--brass) }
.skyline { fill: var(--view) }
.frame { fill: none; stroke: #fffaf0; stroke-width: 7 }
.shadow { fill: #3a2a1430 }

.lid { fill: #7c2f38; stroke: #5a3216; stroke-width: 7; animation: open 0.4s 0.5s ease-out backwards }
.case { fill: var(--leather); stroke: #5a3216; stroke-width: 3 }
.straps { stroke: #e2b574; stroke-width: 12 }
.handle { fill: none; stroke: #5a3216; stroke-width: 6; stroke-linejoin: round; stroke-linecap: round }

.prize { font-size: 24px; translate: 0 -104px; animation: emerge 0.55s 0.8s cubic-bezier(0.3, 1.5, 0.6, 1) backwards }
.halo { fill: #ffe0d4; stroke: var(--alarm); stroke-width: 3 }
.right .halo { fill: #dcf7e3; stroke: var(--good) }
.rays { fill: none; stroke: #fffaf0; stroke-width: 14; stroke-dasharray: 4 17.36; animation: spin 24s linear infinite }
.guest { animation: jump 0.2s 1.1s 2 alternate ease-out }
.reaction { fill: var(--alarm); font: 700 38px var(--font-heading); animation: appear 0.2s 1.1s backwards }

@keyframes deal { from { opacity: 0; rotate: 3deg; scale: 0.95 } }
@keyframes appear { from { opacity: 0 } }
@keyframes open { from { scale: 1 0.1; fill: var(--leather) } }
@keyframes emerge { from { translate: 0 25px; scale: 0.1 } }
@keyframes spin { to { rotate: 360deg } }
@keyframes jump { to { translate: 0 -7px } }

@media (max-width: 600px) {
  figcaption { font-size: 1rem }
}
