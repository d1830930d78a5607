@media print {
  .row { display: none }
}
