import browser
import ../paint/ball_painter
import ../paint/pen
import ../paint/scene { Scene }

// A square canvas that's painted again whenever its scene changes, and only then.
pub view Picture(scene: Scene, pixels: Int, ...canvas) {
  var surface: HTMLCanvasElement? = none

  task repaint {
    restart on scene, @surface is none

    ball_painter.paint(pen.start(@surface else return) else return, scene)
  }

  <canvas width={pixels} height={pixels} role="img" on.mount={@surface = element} ...></canvas>
}
