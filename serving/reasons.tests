// 1e-6 is rounded down in an F32, so that part added less than 0.000001.
test "a reason added at least 0.000001, however many are asked for" {
  parts = [F32(1e-6), F32(1e-6).nextafter(1), -0.5, 1e-10]
  limit = each(1, 3, 4, 9)
  var explainer = Explainer { limit, parts: [zero_quad] }
  for i, part in parts { explainer.parts[0][i] = [part; lane_count] }
  counted = Row { to: [0, 1, 2, 3], strengths: [] }
  explainer.pick_largest(counted.to)

  var reasons = List<Reason>()
  explainer.write_reasons(0, counted, [10, 11, 12, 13], edit reasons)
  expect reasons == [Reason { item: ItemId(11), contribution: parts[1] }]
}
