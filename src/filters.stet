// The parts of a query that say which of a season's appearances a report is about.
import time { YearMonth }
import server/http
import ./baseball { Hand, Stage }

// Says which of a season's competitions a report is about.
pub data InStage is http.Query { stage: Stage? = none }

pub fn InStage.or_regular(self) -> Stage { @stage else :regular }

// Narrows appearances to one category of any of the splits.
pub data Filter is http.Query {
  ballpark_id: Int? = none,
  month: YearMonth? = none,
  pitcher_hand: Hand? = none,
}
