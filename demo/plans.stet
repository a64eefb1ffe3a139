import token_bucket { Bucket, Limits, Mode, Tokens, Verdict }

pub data Plan { limits: Limits, mode: Mode }

pub data Customer { bucket: Bucket, next_plan: Plan? = none }

// If a debt is in the way, this fails with the time to try again, and keeps the plan for later.
pub fn Customer.move_to(edit self, plan: Plan, now_ns: Int) {
  @next_plan = plan
  @bucket.switch_mode(plan.mode, now_ns)
  @bucket.change_limits(plan.limits, now_ns)
  @next_plan = none
}

pub fn Customer.admit(edit self, size: Tokens, now_ns: Int) -> Verdict {
  verdict = @bucket.admit(size, now_ns)
  if @next_plan is some(plan) {
    @move_to(plan, now_ns) catch _ {}
  }

  verdict
}
