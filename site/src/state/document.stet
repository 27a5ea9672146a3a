// The plan that's being worked on, and what each failure does to it.
import ../rules/study { study_of }
import ../rules/tonga { tonga }

pub live plan = tonga()
pub live study = study_of(@plan)
