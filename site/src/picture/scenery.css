text { font-family: var(--font-heading); font-weight: 700; text-anchor: middle }

.compass circle { fill: #f1e4c9; stroke: #dcc79e; stroke-width: 4 }
.compass path { fill: #e3d0aa; stroke: #f1e4c9; stroke-width: 2 }
.wall-shadow { fill: #3a2a1420 }
.mat { fill: #d6bf96 }
.way-in { fill: #775f38; font-size: 14px; letter-spacing: 8px }

.sky { fill: #bfdfe0 }
.hills { fill: #93b99a }
.platform-edge { fill: #c8bba2 }
.wall { fill: #27584f }
.dado { fill: #1b413b }
.arch { fill: none; stroke: #e4d2ab; stroke-width: 9 }
.keystone { fill: var(--night); stroke: var(--brass); stroke-width: 2.5 }
.platform-number { fill: var(--cream); font-size: 21px }
.lining { fill: none; stroke: #f4dda0; stroke-width: 1.5 }
.window { fill: #ffefb8; stroke: #0005; stroke-width: 2 }

.daylight { fill: #fffbe8; opacity: 0.45; transition: opacity 1s }
.carriage { transition: translate 0.8s ease-out }
.gate { stroke: #23201e; stroke-width: 3.5; transform-origin: 72px 0; scale: 0.2 1; transition: scale 0.6s }
.departed .daylight { opacity: 0 }
.departed .carriage { translate: 200px 0; transition: translate 2.4s 0.5s ease-in }
.departed .gate { scale: 1 1 }

.lamp { fill: #fff1bd }
.lamp path { stroke: var(--brass); stroke-width: 3 }
.glow { opacity: 0.13 }
.frond { fill: #4f8a5b; stroke: #356442 }
.pot { fill: #b5603c }

.grate { fill: #8d8578; stroke: #5f584e; stroke-width: 2 }
.slots { stroke: #3b3631; stroke-width: 4; stroke-linecap: round }
.reach { fill: #fff0; stroke: #8d857855; stroke-width: 2; stroke-dasharray: 3 8; transition: fill 1s }
.wisps { fill: none; stroke: #9fb0b5; stroke-width: 4; stroke-linecap: round; opacity: 0 }
.hissing .reach { fill: #fff9; stroke: #5f584e }
.hissing .wisps { opacity: 0.8; animation: rise 0.7s infinite }

.cloud { fill: #fbfdfd; stroke: #c9d5d8; stroke-width: 3; opacity: 0; scale: 0.3; transition: opacity 0.3s, scale 0.3s }
.cloud.billowing { opacity: 1; scale: 1 }
.cloud .heart { stroke: none }
.cloud path { fill: none; stroke-linecap: round }

@keyframes rise { to { translate: 0 -14px; opacity: 0.1 } }
