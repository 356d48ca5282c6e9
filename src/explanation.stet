// Explains why a calculation stopped, by its own figures.
must not panic

import ./drafts { Means }
import ./hydrostatics { Table }
import ./layout { figure }
import ./perpendiculars { Stations }
import ./survey { Stopped, Tanks, Visit }
import ./units { Draft }
import ./weighing { Flotation, Refusal }

pub fn explain(stopped: Stopped, table: Table) -> Text {
  match stopped {
    :at_visit(visit, :outside_table(refusal)) => explain_outside(visit, refusal, table)
    :at_visit(visit, :tanks_too_heavy(tanks)) => explain_tanks(visit, tanks)
    :load_draft_outside_table(draft) => explain_load_draft(draft, table)
  }
}

fn explain_load_draft(draft: Draft, table: Table) -> Text {
  """
    stopped, because the load draft is outside the hydrostatic table.
    It's {figure(draft)} m, but the table only covers {draft_range(table)}.
    No weight is given, since the room left would be extrapolated.
    Check load_draft_m, or use a table that covers it. For the cargo alone, leave that item out.
    """
}

fn draft_range(table: Table) -> Text {
  "{figure(table.first().draft)} to {figure(table.last().draft)} m"
}

fn explain_tanks(visit: Visit, tanks: Tanks) -> Text {
  (ballast, fuel) = (figure(tanks.ballast), figure(tanks.fuel))
  """
    stopped, because the "{visit.name}" ballast and fuel weigh more than the whole barge.
    They're {ballast} t and {fuel} t, but its displacement is {figure(tanks.weighing.displacement)} t.
    No weight is given, since those can't all be right.
    Check the readings, and that the ballast, the fuel and the table are in tonnes.
    """
}

fn explain_outside(visit: Visit, refusal: Refusal, table: Table) -> Text {
  reason = match refusal {
    :draft_outside_table(means) => explain_draft(means, table)
    :trim_outside_table(flotation) => explain_trim(flotation, table)
  }

  """
    stopped, because the "{visit.name}" readings are outside the hydrostatic table.
    {reason}
    No weight is given, since it would be extrapolated.
    Check the readings, or use a table that covers them.
    """
}

fn explain_draft(means: Means, table: Table) -> Text {
  Stations { bow, middle, stern, .. } = means.stations
  """
    The mean draft is {figure(means.weighted)} m, but the table only covers {draft_range(table)}.
    It's the weighted mean of bow {figure(bow.draft)} m, middle {figure(middle.draft)} m and stern {figure(stern.draft)} m.
    """
}

fn explain_trim(flotation: Flotation, table: Table) -> Text {
  Flotation { lookup, trim, trim_correction, second, trimmed, .. } = flotation
  second_line = if second is some(extra) {
    "\nThe second trim correction is {figure(extra.correction)} t."
  } else {
    ""
  }

  range = "{figure(table.first().displacement)} to {figure(table.last().displacement)} t"
  """
    The mean draft of {figure(lookup.found.draft)} m gives {figure(lookup.found.displacement)} t.
    The correction for a trim of {figure(trim)} m is {figure(trim_correction)} t.{second_line}
    That makes {figure(trimmed)} t, but the table only covers {range}.
    """
}
