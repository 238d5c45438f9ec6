// A rating, as five dots and a word.
import ../../share/ratings { Rating, rating_label }

pub view RatingDots(rating: Rating) {
  <span class="rating">
    <span class="dots" role="img" aria-label="{rating} out of 5">
      for dot in 1..=5 { <i class.filled={dot <= rating}></i> }
    </span>
    {rating_label(rating)}
  </span>
}
