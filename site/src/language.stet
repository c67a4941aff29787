// How the browser's language writes numbers. `locale` goes by the page's, which is always English.
import browser
import ../../share/setting { DecimalMark }

pub var decimal_mark = DecimalMark.point

// This is a task because the server, which draws the first screen, has no browser to ask.
task ask_browser {
  // A browser can name a language that it has no format for, such as "en-US@posix".
  format = NumberFormat(navigator.language) catch _ { return }
  if format.format(0.5).has(',') { @decimal_mark = :comma }
}
