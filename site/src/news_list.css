.news li { flex-wrap: wrap }
.news li > div { flex: 1 1 18rem }
.step {
  display: grid;
  grid-template-columns: 1fr 6rem;
  align-items: center;
  width: min(100%, 23rem);
  text-align: end;
}
