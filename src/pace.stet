// When one registry gets backup calls about one chip. It has a main call, which is retried if it
// fails, and backup calls, which are made while the main one is unanswered.

// How long a main call may go unanswered before a backup is made, and how long the first one gets.
const patience = 2s
const time_between_backups = 1s

pub type Pace {
  backup_due: MonotonicTime? = none,  // none while no backup is wanted
  backup_timeout: Duration = patience,
  is_backup_open: Bool = false,
  has_given_up: Bool = false,
}

pub fn Pace.new() -> Pace { Pace {} }

pub type BackupStep = call(timeout: Duration) | wait(Duration) | stop

pub fn Pace.begin_main_call(edit self, now: MonotonicTime) {
  @backup_due = now + patience
  @backup_timeout = patience
}

pub fn Pace.end_main_call(edit self) { @backup_due = none }

// No more calls will be made. Returns whether there's still a backup call to wait for.
pub fn Pace.give_up(edit self) -> Bool {
  @has_given_up = true
  @is_backup_open
}

// After `:call`, the backup counts as open until `end_backup`.
pub fn Pace.next_backup_step(edit self, now: MonotonicTime, hold_left: Duration) -> BackupStep {
  if @has_given_up { return :stop }

  // Even if a main call began now, its backup wouldn't be due any sooner than this.
  due = @backup_due else return :wait(patience)
  wait = max(due - now, hold_left)
  if wait > 0s { return :wait(wait) }

  @is_backup_open = true
  :call(replace(edit @backup_timeout, @backup_timeout * 2))
}

pub fn Pace.end_backup(edit self, now: MonotonicTime, is_worth_retrying: Bool) {
  @is_backup_open = false
  due = @backup_due else return
  @backup_due = if is_worth_retrying { max(due, now + time_between_backups) } else { none }
}
