expect words_for(:before_dusk(91, 12)) == "Dusk in 1:31 · 12 ready"
expect words_for(:before_dusk(5, 1200)) == "Dusk in 0:05 · 1,200 ready"
expect words_for(:during_dusk(169)) == "Flying south · 169 so far"
expect words_for(:after_dusk(90, 397)) == "397 flew south · dawn in 1:30"
expect words_for(:after_dusk(60, 1003)) == "1,003 flew south · dawn in 1:00"
