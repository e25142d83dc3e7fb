fn color_of(setting: Setting, time: Time) -> Color {
  Scene { number: "1", eighths: 8, setting, time }.color()
}

test "strips have the usual colors" {
  expect color_of(:interior, :day) == :white
  expect color_of(:exterior, :day) == :yellow
  expect color_of(:interior, :night) == :blue
  expect color_of(:exterior, :night) == :green
}
