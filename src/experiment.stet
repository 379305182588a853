// What a filled sheet says was run, and what came of it.
import ./design { Design }
import ./extra_column { ExtraColumn }
import ./measurement { Measurement }

// The results are in the order of the trials' numbers, and the extra columns in the sheet's order.
pub data Experiment {
  design: Design,
  results: List<Measurement>,
  extra_columns: List<ExtraColumn> = [],
} where results.size == design.study.trials
