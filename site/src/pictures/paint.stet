// The colors that the view from above and the views from the cab have in common.

pub data Color { red: Int, green: Int, blue: Int }

pub fn rgb(red: Int, green: Int, blue: Int) -> Color { Color { red, green, blue } }

pub fn Color.scaled(self, brightness: F64) -> Color {
  rgb(scale(@red, brightness), scale(@green, brightness), scale(@blue, brightness))
}

fn scale(channel: Int, brightness: F64) -> Int {
  (F64(channel) * brightness).round().to_int_clamped(0, 255)
}

const car_colors = [
  rgb(214, 220, 226),
  rgb(63, 118, 181),
  rgb(160, 58, 62),
  rgb(132, 143, 156),
  rgb(232, 226, 208),
  rgb(44, 62, 92),
  rgb(108, 84, 140),
]

pub fn car_color(number: Int) -> Color { car_colors[number % car_colors.size] }
