import ./samples { holder, slot }

fn airplane() -> Assembly {
  var assembly = Assembly.new()
  expect assembly.fit("PUMP", slot("ENGINE/fuel")) and assembly.fit("ENGINE", slot("N1/left"))
  assembly
}

test "a part carries its own parts" {
  var assembly = airplane()
  assembly.remove("ENGINE")
  expect assembly.fit("ENGINE", slot("N2/right")) and assembly.fit("SPARE", slot("N1/left"))
  expect assembly.enclosing(holder("PUMP")) == ["PUMP", "ENGINE"]
  expect assembly.enclosing(holder("N2")).is_empty()
}

test "a taken position, a second position and a ring are refused" {
  var assembly = airplane()
  expect not assembly.fit("SPARE", slot("N1/left"))
  expect not assembly.fit("ENGINE", slot("N1/right"))
  assembly.remove("ENGINE")
  expect not assembly.fit("ENGINE", slot(each("PUMP/drive", "ENGINE/drive")))
}
