// Steps and readings that the page's tests share.
import test_tabs { BrowserTab, css }

pub fn open_trip(tab: BrowserTab, time: Str) { tab.click(css(".trip-row", showing: time)) }

pub fn open_title(tab: BrowserTab) -> Text { tab.texts(css("#trip-title")).join("") }

// How many trips are to review, to recount and accepted.
pub fn tray_sizes(tab: BrowserTab) -> Text { tab.texts(css(".trays b")).join(" ") }

pub fn verdict(tab: BrowserTab) -> List<Text> { tab.texts(css(".verdict p > *")) }

// A count that the repair changes reads as the old number and then the new one.
pub fn boardings(tab: BrowserTab) -> Text { tab.texts(css(".count.boardings")).join(", ") }
pub fn exits(tab: BrowserTab) -> Text { tab.texts(css(".count.exits")).join(", ") }
