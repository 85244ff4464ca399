.board { display: block; width: 100%; height: auto; border-radius: 20px; user-select: none }
.shadow { fill: #04262e; opacity: 0.35 }
