#ball { touch-action: none; cursor: grab }
canvas.clickable, #ball.clickable { cursor: pointer }
