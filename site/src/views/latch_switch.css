label { padding-block: 0.6rem; margin-block: -0.4rem; cursor: pointer }

/* It only applies to a mouse. */
@media (any-hover: none) {
  label { display: none }
}
