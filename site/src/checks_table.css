.candidate { display: grid }
.candidate a { font-weight: 600 }
.candidate small { font-weight: 400 }
.candidate .badge { justify-self: start; margin-top: .25rem }

.thumbnail {
  --track-height: .8rem;
  display: inline-grid;
  grid-template-columns: clamp(8rem, 18vw, 16rem) 2.5rem;
  align-items: center;
  gap: .5rem;
  vertical-align: middle;
}
