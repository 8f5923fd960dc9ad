// Ages are kept in steps, and written in whole millions of years.
import ../rules/planet { steps_per_million_years }

pub fn age_of(steps: Int) -> Text { (steps / steps_per_million_years).with_commas() }
