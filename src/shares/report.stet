// Writes an allocation as two tables for a person to read.
import shares { Allocation, LinkLoad, Share }
import unicode

pub fn tables(allocation: Allocation) -> Text {
  "{group_table(allocation.groups)}\n{link_table(allocation.links)}"
}

fn group_table(shares: [Share]) -> Text {
  var rows: List<List<Text>> = [["group", "refused", "limited by", "ceilings"]]
  for share in shares {
    ceilings = share.ceilings.map(each => "{each.viewers.with_commas()} at {each.quality}")
    rows.push([
      share.name,
      share.refused.with_commas(),
      share.limited_by else "-",
      if ceilings.is_empty() { "-" } else { ceilings.join(", ") },
    ])
  }

  unicode.format_table(rows, [:left, :right])
}

fn link_table(loads: [LinkLoad]) -> Text {
  var rows: List<List<Text>> = [["link", "used kbps", "spare kbps"]]
  for load in loads {
    rows.push([load.name, load.used_kbps.with_commas(), load.spare_kbps.with_commas()])
  }

  unicode.format_table(rows, [:left, :right, :right])
}
