// Writes an allocation, or the needs, as two tables for a person to read.
import shares { Allocation, LinkLoad, LinkNeed, Needs, PlanShortfall, Share }
import unicode

pub fn format_allocation(allocation: Allocation) -> Text {
  "{group_table(allocation.groups)}\n{link_load_table(allocation.links)}"
}

fn group_table(shares: [Share]) -> Text {
  var rows: List<List<Text>> = [["group", "refused", "limited by", "ceilings"]]
  for share in shares {
    ceilings = share.ceilings.map(each => "{each.viewers.with_commas()} at {each.quality}")
    rows.push([
      share.name,
      share.refused.with_commas(),
      share.limited_by else "-",
      if ceilings.is_empty() { "-" } else { ceilings.join(", ") },
    ])
  }

  unicode.format_table(rows, [:left, :right])
}

fn link_load_table(loads: [LinkLoad]) -> Text {
  var rows: List<List<Text>> = [["link", "used kbps", "spare kbps"]]
  for load in loads {
    rows.push([load.name, load.used_kbps.with_commas(), load.spare_kbps.with_commas()])
  }

  unicode.format_table(rows, [:left, :right, :right])
}

pub fn format_needs(needs: Needs) -> Text {
  "{link_need_table(needs.links)}\n{plan_table(needs.plans)}"
}

fn link_need_table(links: [LinkNeed]) -> Text {
  var rows: List<List<Text>> = [["link", "admit kbps", "needed kbps", "short kbps", "set by"]]
  for link in links {
    rows.push([
      link.name,
      link.admit_kbps.with_commas(),
      link.needed_kbps.with_commas(),
      link.short_kbps.with_commas(),
      link.set_by else "-",
    ])
  }

  unicode.format_table(rows, [:left, :right, :right, :right])
}

fn plan_table(plans: [PlanShortfall]) -> Text {
  var rows: List<List<Text>> = [["plan", "viewers", "refused", "below goal"]]
  for plan in plans {
    rows.push([
      plan.name,
      plan.viewers.with_commas(),
      plan.refused.with_commas(),
      plan.below_goal.with_commas(),
    ])
  }

  unicode.format_table(rows, [:left, :right, :right, :right])
}
