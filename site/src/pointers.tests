// How the page tests use a mouse or a finger on the pond. Points are in the pond's own units.
import test_tabs { BrowserTab, css }

pub type Pointer = mouse | finger | second_finger

pub fn put_down(tab: BrowserTab, pointer: Pointer, x: F64, y: F64) {
  match pointer {
    :mouse => {
      tab.point_at(css(".board"), x, y)
      tab.pointer_down()
    }
    :finger => tab.finger_down(css(".board"), x, y)
    :second_finger => tab.finger_down(css(".board"), x, y, finger: 2)
  }
}

pub fn move_to(tab: BrowserTab, pointer: Pointer, x: F64, y: F64) {
  match pointer {
    :mouse => tab.point_at(css(".board"), x, y)
    :finger => tab.finger_move(css(".board"), x, y)
    :second_finger => tab.finger_move(css(".board"), x, y, finger: 2)
  }
}

pub fn lift(tab: BrowserTab, pointer: Pointer) {
  match pointer {
    :mouse => tab.pointer_up()
    :finger => tab.finger_up()
    :second_finger => tab.finger_up(finger: 2)
  }
}
