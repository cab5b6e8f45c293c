// The state of the show, and what the audience can do to it.
import ./act { Act }
import ./measure
import ./samples

pub var current = Act(samples.all[0])
pub live chart = @current.chart()
pub live gap = measure.gap(@chart, @current.series)
