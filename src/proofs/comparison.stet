// A step in the proof that small p-values are rare.

part of comparison

spec fn nearest_to_zero(list: [Effects]) -> Int {
  require list.size > 0, every one in list { one.on_outcomes.value.is_finite() }
  claim 0 <= result < list.size
  claim every one in list {
    one.on_outcomes.value.abs() >= list[result].on_outcomes.value.abs()
  }

  last = list.size - 1
  if last == 0 { return 0 }
  earlier = nearest_to_zero(list[..last])
  if list[last].on_outcomes.value.abs() < list[earlier].on_outcomes.value.abs() {
    last
  } else {
    earlier
  }
}
