// Lemmas for the search for a break.
part of breaks

proof fn pages_before_each_row(outlook: Forecast) {
  claim every i, row in outlook.rows {
    forecast.pages_due(outlook.updates, row.update.day - 1)
      == if i == 0 { 0 } else { outlook.rows[i - 1].pages_out }
  } by {
    forecast.due_up_to(outlook.updates, i, row.update.day - 1)
  }

  claim every j in 0..outlook.rows.size {
    every i in 0..j { outlook.rows[i].pages_out <= outlook.rows[j].pages_out }
  }
}
