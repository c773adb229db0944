// Reads the findings that are beside the chart, for the page tests.
import test_tabs { BrowserTab, css }
import ./trades { Trade }

// `scope` names the floors and weeks. `evidence` has a line for each paragraph below the verdict.
pub data Finding { scope: Text, verdict: Text, evidence: Text }

pub fn pace(tab: BrowserTab) -> Finding { finding(tab, ".pace") }

pub fn held_back(tab: BrowserTab) -> Finding { finding(tab, ".held-back") }

fn finding(tab: BrowserTab, selector: Str) -> Finding {
  parts = tab.texts(css("{selector} > *"))
  Finding { scope: parts[0], verdict: parts[1], evidence: parts[2..].join("\n") }
}

// The floor-days and crew-days on one trade's bar, as in "5 + 2".
pub fn days_lost_to(tab: BrowserTab, trade: Trade) -> Text {
  tab.texts(css(".holdup[data-trade={trade.name}] .number")).join("\n")
}
