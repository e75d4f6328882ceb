// The stars that a meal earned, and why.
import ../kitchen
import ../panels/parts { Goals, Stars }
import ../rules/review { Review }
import ../words

pub view Verdict(judged: Review) {
  folds = kitchen.work.fold_count().with_noun("fold", "folds")

  <div class="panel verdict" role="group" aria-label="The verdict">
    <Stars count={judged.stars()}/>
    <Goals goals={words.star_goals(kitchen.order, judged)}/>
    <p class="muted">"You made {folds}. The chef makes {kitchen.order.chef_folds.size}."</p>
  </div>
}
