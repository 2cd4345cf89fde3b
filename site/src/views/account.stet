// The ledger's totals, written out as a sum.
import ../rules/ledger { Ledger, starting_amount }

pub view Account(ledger: Ledger) {
  <p class="account">
    <span><b>{starting_amount.with_commas()}</b>" at the start "</span>
    <span>"+ "<b>{ledger.inflow().with_commas()}</b>" inflow "</span>
    <span>"− "<b>{ledger.released().with_commas()}</b>" released "</span>
    <span>"− "<b>{ledger.spilled().with_commas()}</b>" spilled "</span>
    <span>"= "<b>{ledger.stored.with_commas()}</b>" megaliters (ML) stored"</span>
  </p>
}
