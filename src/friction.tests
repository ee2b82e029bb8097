// The textbook loss of 10 m of straight pipe, by iterating Colebrook's equation.
fn colebrook_loss(bore: F64, roughness: F64, speed: F64) -> F64 {
  reynolds = speed * bore * 1000.0
  var root = 5.0
  for _ in 0..50 {
    root = -2.0 * (roughness / bore / 3.7 + 2.51 * root / reynolds).log10()
  }

  10_000.0 / bore / (root * root) * speed * speed / 200.0
}

fn flow_at_speed(bore: F64, speed: F64) -> F64 { speed * 0.06 * 3.14159265 * bore * bore / 4.0 }

test "a pipe's loss is within a tenth of Colebrook's at household speeds" {
  material = each(Material.all)
  bore = each(5.0, 8.0, 13.0, 20.0, 32.0)
  speed = each(0.5, 1.0, 2.0, 4.0)
  loss = pipe(10.0, bore, material, 0).at(flow_at_speed(bore, speed))
  expect (loss / colebrook_loss(bore, material.roughness, speed)).is_near(1.0, 0.1)
}

test "every pipe resists both a slow and a fast flow" {
  loss = pipe(0.01, each(2.0, 10.0, 200.0), each(Material.all), 0)
  expect loss.linear > 0.0 and loss.square > 0.0
}

test "a bend costs one velocity head" {
  flow = flow_at_speed(15.0, 2.0)
  added = pipe(1.0, 15.0, :copper, 3).at(flow) - pipe(1.0, 15.0, :copper, 0).at(flow)
  expect added.is_near(3.0 * 0.02, 1.0e-6)
}

test "an opening gives its rated flow at 3 bar, and nothing without pressure" {
  expect opening(9.5).at(9.5).is_near(3.0, 1.0e-9)
  expect opening(9.5).flow_under(3.0).is_near(9.5, 1.0e-9)
  expect opening(9.5).flow_under(each(0.0, -1.0)) == 0.0
}

test "losses add in a row, and a branch loses what its share does" {
  (first, second) = (opening(10.0), pipe(5.0, 12.0, :steel, 2))
  expect first.plus(second).at(7.0).is_near(first.at(7.0) + second.at(7.0), 1.0e-9)
  expect second.for_share(0.25).at(8.0).is_near(second.at(2.0), 1.0e-9)
}
