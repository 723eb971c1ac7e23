// Ways to work the page's controls.
import test_tabs { BrowserTab, css, wait }
import ../rules/thinning { HitLimit }

pub fn table_button(number: Int) -> Text { css(".tables [data-table='{number}']") }

pub fn limit_slider() -> Text { css("[type=range]") }

pub fn slide_limit(tab: BrowserTab, limit: HitLimit) { tab.type(limit_slider(), "{limit}") }

pub fn choose_bar(tab: BrowserTab, beats: Int, tables_per_beat: Int) {
  tab.click("{beats} beats")
  tab.click("{tables_per_beat} tables to a beat")
}

// This makes the tune that `march` spells out.
pub fn order_the_march(tab: BrowserTab) {
  tab.click("Waiter's march")
  tab.click("8 s")
  slide_limit(tab, 4)
}

pub fn press_with(tab: BrowserTab, tool: Str, number: Int) {
  tab.click(tool)
  tab.click(table_button(number))
}

pub fn reserve(tab: BrowserTab, number: Int) { press_with(tab, "Reserved card", number) }

// Returns the loop's samples.
pub fn download_loop(tab: BrowserTab) -> List<F64> {
  tab.click("Download a loop")
  wait(100ms)
  bytes = tab.downloads()[0].body
  var samples = List<F64>()
  for at in 44..bytes.size by 2 {
    samples.push(F64(i16.wrap(bytes.le16(at) else panic("half a sample"))) / 32_767.0)
  }

  samples
}
