// Everything that a review goes by.
import ./allowances { Allowance }
import ./decisions { Decisions }
import ./journey { Tracking }

pub data Mission {
  allowances: Map<Text, Allowance>,
  tracking: Tracking,
  decisions: Decisions = decisions.empty(),
}
