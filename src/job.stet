// One repair job.
import ./names { Description }

pub data Job {
  number: Int,  // Jobs are numbered as they arrive, and the oldest is served first.
  description: Description,
}
