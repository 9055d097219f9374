.thread { fill: none; stroke-width: 5.5; stroke-linecap: round; stroke-linejoin: round; transition: stroke 0.4s, stroke-width 0.4s }
.twist { stroke: #fff8; stroke-width: 1.6; stroke-dasharray: 4 7 }
.knot { stroke-width: 3.5 }

.loose { stroke-width: 3 }
.loose .yarn { stroke-dasharray: 9 7 }
.loose .twist { display: none }
.loose .knot { stroke-width: 2 }
