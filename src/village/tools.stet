// Making the player's tools, lending them and getting them back.
part of village

fn Village.check_tool(self, tool: Tool, wanted: Whereabouts) {
  if @shed[tool] != wanted { fail Obstacle.tool_is(tool, @shed[tool]) }
}

fn Village.make_tool(edit self, tool: Tool) {
  @check_tool(tool, :unmade)
  @shed[tool] = :at_home
  @note(:monday, :made(tool))
}

// The right tool ends a neighbor's chore, but the player has to do without it for a while.
fn Village.lend(edit self, tool: Tool, neighbor: Household, edit roster: Roster) {
  proved require roster.leaves_player_free()
  claim if succeeds {
    @now.memory.favors(:newcomer, neighbor) > (old @now.memory).favors(:newcomer, neighbor)
  }

  @check_tool(tool, :at_home)
  chore = @now.chores.get(neighbor) else fail Obstacle.not_wanted(tool, neighbor)
  if shed.cure_for(chore.trouble) != tool { fail Obstacle.not_wanted(tool, neighbor) }

  @shed[tool] = :lent(neighbor, @now.week + shed.weeks_on_loan)
  roster.assign(Shift { person: :you, day: chore.last_day, farm: neighbor, task: :loan(tool) })

  @note(chore.last_day, :lent(tool, neighbor, chore.trouble))
  @credit_player(neighbor, chore.last_day, :loan(tool), shed.favors_for_a_loan)
}

fn Village.take_back_tools(edit self) {
  for tool in Tool.all {
    if @shed[tool] is :lent(borrower, back_in_week) and back_in_week == @now.week + 1 {
      @shed[tool] = :at_home
      @note(none, :returned(tool, borrower))
    }
  }
}
