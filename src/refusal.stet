// The reasons for which the rules turn a request down.
import ./terms { Mark, Name }

pub type Refusal =
  // A group gives these.
  | late(watermark: Mark)   // The write is at or below the watermark.
  | early(watermark: Mark)  // The read is above it.
  | unknown_pipeline
  // The state gives these, since they concern the groups together.
  | early_in(watermark: Mark, group: Name)  // The join is above its slowest group's watermark.
  | too_many_pipelines
  | unknown_group
  | too_many_groups
  | cannot_drop
  // The engine gives this, since nothing below it reads the clock.
  | future(watermark: Mark)  // The report is too far ahead.
