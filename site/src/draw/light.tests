import shading { white }

test "night is dark and blue, but the crabs can be seen and the threads are as bright as by day" {
  (noon, midnight) = (Light(50, 1), Light(200, 1))
  moonlit = midnight.shade_flat(white)
  expect moonlit.g < noon.shade_flat(white).g / 5 and moonlit.b > moonlit.r * 3
  expect midnight.brightened().shade_flat(white).r > 0.3
  expect midnight.glow(white).g >= noon.glow(white).g
}
