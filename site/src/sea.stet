// The sea behind the page. Fish gather as the coral covers the frame.
import browser
import ./game
import ./hand
import ./layout { Spot }
import ./paint/brush { fresh_pen }
import ./paint/diver { paint_diver }
import ./paint/fish { paint_bubbles, paint_shoal }
import ./paint/seabed { Scene, paint_seabed }
import ./years

const room_for_a_diver = 1100.0

live cover = years.survey.map(it => F64(it.covered.size) / F64(game.frame.squares.size)) else 0.0
live fish_due = 3.0 + (36.0 * @cover).round()

live basket = game.parents.flat_map(parent => {
  List.filled(if game.is_in_workshop { 1 } else { hand.spare(parent) }, parent)
})

var scene: Scene? = none

fn measure() {
  sea = document.element("canvas#seabed").get_bounding_client_rect()
  frame = document.element("canvas#frame").get_bounding_client_rect()
  @scene = Scene { width: sea.width, height: sea.height, floor: frame.bottom - sea.top }
}

task paint_sea {
  restart on @scene

  here = @scene else return
  paint_seabed(fresh_pen(document.element("canvas#seabed"), here.width) else return, here)
}

fn swim(canvas: HTMLCanvasElement) {
  if Window.matches_media("(prefers-reduced-motion: reduce)") { return }
  var fish = @fish_due
  loop {
    seconds = (await Window.next_frame()) / 1000.0
    here = @scene else continue
    pen = fresh_pen(canvas, here.width) else return
    fish += (@fish_due - fish) * 0.05
    paint_shoal(pen, here, fish, seconds)
    paint_bubbles(pen, here, seconds)
    if here.width >= room_for_a_diver {
      paint_diver(pen, Spot { x: here.width * 0.07, y: 150.0 }, @basket, seconds)
    }
  }
}

pub view Sea() {
  <div class="sea" aria-hidden="true" on.mount={ResizeObserver(_ => measure()).observe(element)}>
    <canvas id="seabed"></canvas>
    <canvas on.mount={await swim(element)}></canvas>
  </div>
}
