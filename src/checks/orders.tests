import ./stating { stated, statements }

test "a ray is only renamed by an angle of 0° at its vertex" {
  step = stated("rays O: A B C")
  expect is_renamed_rays(step, statements("rays O: P B Q; AOP = 0; QOC = 0"))
  expect not is_renamed_rays(step, statements("rays O: P B Q; AOP = 0"))
  expect not is_renamed_rays(step, statements("rays O: P B C; {each("AOP = 180", "OAP = 0")}"))
  expect not is_renamed_rays(step, statements("{each("around O", "rays X")}: P B C; AOP = 0"))
}
