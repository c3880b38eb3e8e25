// Shows how a member's copy differs from my order, and takes the lines that are ticked.
import ../club
import ../rules/differences { Comparison }
import ../rules/merge { Subject, Ticks }
import ../rules/order { Order }
import ./frame { FormDialog }
import ./merge_line { MergeLine }
import ./merge_result { MergeResult }

pub view MergeForm(received: Order, on.close) {
  live comparison = differences.compare(club.list, received.wishlist)
  live groups = @comparison.groups()
  live part_lines = @comparison.part_lines()

  // The order may change in another tab, so the ticks are kept with what they were made on.
  var seen = club.current
  var made = Ticks()
  live seen_comparison = differences.compare(@seen.wishlist, received.wishlist)
  live ticks = @comparison.still_ticked(@seen_comparison, @made)
  live after = merge.merged(club.current, @comparison.theirs, @ticks)

  fn tick(lines: [Subject], is_ticked: Bool) {
    var next = copy @ticks
    if is_ticked { next.extend(lines) } else { next.remove_all(Set.of(lines)) }
    (@made, @seen) = (next, club.current)
  }

  <FormDialog
    title="Merge the copy from {received.trip.club}"
    is_changed={not @made.is_empty()}
    save_label="Merge"
    can_save={not @ticks.is_empty()}
    on.save={if club.merge(copy club.current, copy @after) { on.close() }}
    on.close={on.close()}
  >
    if @groups.is_empty() and @part_lines.is_empty() {
      <p>"There's nothing to merge. This copy's cars, repairs and parts agree with yours."</p>
    } else {
      <p class="muted">
        "The page can't know which copy is newer, so tick what you want from this one."
      </p>
    }
    // A tick that's been taken back is nothing to lose, so the form mustn't hear it as typing. And
    // Enter on a tick mustn't confirm, since the result may be out of sight below.
    <div class="groups" on.input={event.stop_propagation()} on.keydown.enter.prevent={}>
      for group in @groups {
        <Lines
          comparison={@comparison}
          lines={group.lines}
          ticks={@ticks}
          on.tick={tick([value.line], value.is_ticked)}
        >
          <label>
            <input
              type="checkbox"
              checked={group.lines.all(line => @comparison.state_of(line, @ticks).is_ticked)}
              on.change={tick(group.lines, checked)}
            />
            {group.member}
          </label>
        </Lines>
      }
      if not @part_lines.is_empty() {
        <Lines
          comparison={@comparison}
          lines={@part_lines}
          ticks={@ticks}
          on.tick={tick([value.line], value.is_ticked)}
        >
          "Parts"
        </Lines>
      }
    </div>
    if club.current != @seen {
      <p class="alert warning" role="alert">
        "Another tab has changed the order, and nothing has been merged yet. "
        if @ticks.size < @made.size { "The lines that it affected are no longer ticked. " }
        "Look over what's shown now."
      </p>
    }
    if not @ticks.is_empty() {
      <MergeResult before={club.current} after={@after} theirs={@comparison.theirs} ticks={@ticks}/>
    }
  </FormDialog>
}

data Tick { line: Subject, is_ticked: Bool }

// The children are the heading above the lines.
view Lines(
  comparison: Comparison,
  lines: [Subject],
  ticks: Ticks,
  on.tick: Tick,
  children: view(),
) {
  <fieldset>
    <legend>children()</legend>
    for line in lines key line {
      <MergeLine
        comparison={comparison}
        line={line}
        ticks={ticks}
        on.tick={on.tick(Tick { line, is_ticked: value })}
      />
    }
  </fieldset>
}
