// Makes each fold's table, which corrects the pairs that it didn't see, and that of all the pairs.
part of holdout

// Returns each pair's source color as it's corrected by a finished table that was made without it.
pub fn Folds.table_predictions(self) -> List<Color> {
  tables = parallel.filled_by(@folds.size, number => {
    table_for(@folds[number].pairs.map(pair => pair.from()), without(@folds, number))
  })

  @look_up_in(tables)
}

// Like `table_predictions`, but every fold's table has this smoothing.
pub fn Folds.predictions_with(self, smoothing: Smoothing) -> List<Color> {
  tables = parallel.filled_by(@folds.size, number => {
    fit(without(@folds, number), smoothing).bake_for(@folds[number].pairs.map(pair => pair.from()))
  })

  @look_up_in(tables)
}

// Looks up each pair's source color in its own fold's table.
fn Folds.look_up_in(self, tables: [Table]) -> List<Color> {
  List.filled_by(@samples.size, at => tables[@dealt[at]].look_up(@samples[at].from()))
}

// This chooses its own smoothing, since the held-out pairs had a say in `best_smoothing`.
fn table_for(colors: [Color], training: [Frozen<Fold>]) -> Table {
  fit(training, quick_smoothing(training)).bake_for(colors)
}

pub fn Folds.whole_table(self, smoothing: Smoothing) -> Table {
  @fit_all(smoothing, :for_table).bake()
}
