// Short ways to write the ranges, hits and conditions that tests spell out.

import watchpoints { Hit, WatchId, WholeValue }
import watchpoints/condition { Comparison, Condition, Number, Relation }
import watchpoints/hardware { Range }

pub fn bytes(start: Int, size: Int) -> Range { Range { start, end: start + size } }

// Each pair is an old value and a new one. A watch of over 8 bytes has no `whole`.
pub fn hit(
  watch: WatchId,
  instruction: Int,
  range: Range,
  values: (u64, u64),
  whole: (u64, u64)? = none,
) -> Hit {
  Hit {
    watch,
    instruction,
    range,
    old_value: values.0,
    new_value: values.1,
    whole: whole.map(((old_value, new_value)) => WholeValue { old_value, new_value }),
  }
}

pub fn comparing(relation: Relation, number: Number) -> Condition {
  Condition { comparison: Comparison { relation, number } }
}
