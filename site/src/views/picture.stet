import browser
import ../paint/ball_painter
import ../paint/map_painter
import ../paint/pen
import ../paint/scene { Scene }

pub type Form = round | flat

// A square canvas that's painted again whenever its scene changes, or the browser wipes it.
pub view Picture(scene: Scene, pixels: Int, form: Form = :round, ...canvas) {
  var surface: HTMLCanvasElement? = none
  var wipes = 0

  fn attach(element: HTMLCanvasElement) {
    @surface = element
    element.on_contextrestored(_ => @wipes += 1)
  }

  task repaint {
    restart on scene, @surface is none, @wipes

    fresh_pen = pen.start(@surface else return) else return
    match form {
      :round => ball_painter.paint(fresh_pen, scene)
      :flat => map_painter.paint(fresh_pen, scene)
    }
  }

  <canvas width={pixels} height={pixels} role="img" on.mount={attach(element)} ...></canvas>
}
