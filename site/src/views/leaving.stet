import router

// Await this in a task that runs while there's typing that a reload would lose.
pub fn guard_typing() {
  await router.ask_before_leaving("Leave without saving what you’ve typed?")
}
