// Ending a day. day_rules.stet says what that may do, and src/day.stet works out the day itself.
part of state

// The orders and the day are one change, so a crash can't save either without the other.
pub fn State.end_day(edit self, edit tx: Tx) {
  claim @day == old @day + 1
  claim has_same_owners(old self, self)
  claim logs_show_runs(old self, self, @plots.size(), old tx.members)
  claim has_passed_day(old self, self)
  claim baskets_show_runs(old self, self, @plots.size())
  claim @plots.size() == (old @plots).size()
  claim every number in 0..@plots.size() {
    (old @plots).row(number) is some(was)
      and @plots.row(number) is some(now)
      and is_aged_after_orders(old self, self, was, now)
  }

  claim every key: (Text, Text) {
    identical(@diaries.row(key), (old @diaries).row(key))
      or (@diaries.row(key) is some(now)
        and may_follow((old @diaries).row(key), now, orders_ran(old self, self, key.0))
        and (now.is_fair() or ((old @diaries).row(key) is some(was) and not was.is_fair())))
  }

  @run_due_orders(edit tx)
  spec dusk = self
  @pass_day()
  prove every number in 0..@plots.size() {
    (old @plots).row(number) is some(was)
      and @plots.row(number) is some(now)
      and is_aged_after_orders(old self, self, was, now)
  } by {
    if (old @plots).row(number) is some(was)
        and dusk.plots.row(number) is some(at_dusk)
        and @plots.row(number) is some(now)
        and orders_ran(old self, self, was.owner) {
      plot_follows_the_rule(old self, self, was, at_dusk, now)
    }
  }
}

fn State.pass_day(edit self) {
  claim @day == old @day + 1
  claim has_same_owners(old self, self)
  claim has_plots(self, (old self).next_plots())
  claim only_adds_days(old self, self)
  claim @plots.size() == (old @plots).size()
  claim every number in 0..@plots.size() {
    (old @plots).row(number) is some(was)
      and @plots.row(number) is some(now)
      and now.has_plants_aged_from(was)
  }

  var plots = @plot_list()
  reports = day.pass(edit plots, @luck())
  for number, plot in plots {
    invariant @plots.size() == plots.size
    invariant every done in 0..number { @plots.row(done) == plots[done] }
    invariant every later in number..plots.size { @plots.row(later) is not none }

    @plots.put(number, plot)
  }

  for report in reports {
    is_found = @diaries.update((report.owner, report.plant_id), entry => entry.record(report))
    if not is_found { panic("every plant has an entry") }
  }

  @day += 1
}

pub fn State.luck(self) -> Luck {
  // The weather is worked out from this alone, so nothing that a gardener does can change it.
  claim result.seed == @seed and result.day == @day

  Luck { seed: @seed else panic("main sets the seed before serving"), day: @day }
}

fn State.plot_list(self) -> List<Plot> {
  List.filled_by(@plots.size(), number => @plots.get(number) else panic("plots have no gaps"))
}
