import lagviews { Refresh }
import ./office { Office }
import ./shop { at }

test "the running refreshes are listed as they were handed out, and the waiting ones aren't" {
  expect Office.new(101).planner.running() == [
    Refresh { view: "sales", as_of: at(100), method: :incremental(at(50)), estimated_cost: 2s },
    Refresh { view: "report", as_of: at(0), method: :full, estimated_cost: 20m },
  ]

  expect Office.new(1310).planner.running() == []
}
