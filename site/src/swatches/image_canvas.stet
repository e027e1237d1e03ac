import browser
import ../pixels/image { Image }
import ../pixels/picture { height, width }

pub view ImageCanvas(image: Image, ...canvas) {
  var surface: HTMLCanvasElement? = none

  task repaint {
    run while @surface is not none
    restart on image

    paint(@surface else return, image)
  }

  <canvas width={width} height={height} on.mount={@surface = element} ...></canvas>
}

fn paint(surface: HTMLCanvasElement, image: Image) {
  pen = surface.get_context("2d") else return
  var bytes = List<u8>()
  for color in image.colors {
    bytes.extend([u8(color.red), u8(color.green), u8(color.blue), 255])
  }

  pen.put_image_data(ImageData(Uint8ClampedArray(bytes), width), 0, 0)
}
