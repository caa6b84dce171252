// A table of shares, each with a bar that grows from a common zero.
import extra/data_table { column }
import ./coil_colors { color_of }
import ./figures { at_scale }
import ./more_below { MoreBelow }
import ./shares { Share }

// `limit` is the coil's, and sets how many places the amounts have.
pub view Breakdown(shares: List<Share>, limit: F64, source: Str, unit: Str, empty: Str) {
  live columns = [
    column("source", source, sortable: false),
    column("working", "From", sortable: false),
    column("amount", unit, sortable: false),
  ]
  live table =
    data_table.table(shares, share => "{share.coil} {share.source}", @columns, is_paged: false)
  live low = min(shares.map(share => share.amount).min() else 0.0, 0.0)
  live high = max(shares.map(share => share.amount).max() else 0.0, 0.0)

  <MoreBelow>
    <data_table.Table
      table={@table}
      label="Contributions"
      empty={empty}
      cards={false}
      class="breakdown"
    >
      view cell(share, field) {
        match field {
          "source" => <b class="source">{share.source}</b>
          "working" => <span class="working muted">{share.working}</span>
          else => <Bar share={share} limit={limit} low={@low} high={@high}/>
        }
      }
    </data_table.Table>
  </MoreBelow>
}

view Bar(share: Share, limit: F64, low: F64, high: F64) {
  scale = 100.0 / (high - low)

  <div class="result">
    <div class="track coil-{color_of(share.coil)}">
      <span
        class="bar"
        style.left="{(min(share.amount, 0.0) - low) * scale}%"
        style.width="{share.amount.abs() * scale}%"
      ></span>
      <span class="zero" style.left="{-low * scale}%"></span>
    </div>
    <span class="amount">{at_scale(share.amount, limit)}</span>
  </div>
}
