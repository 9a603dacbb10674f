.gallery { display: grid; grid-template-columns: 1fr 380px; gap: 12px 28px; align-items: start }
.table { position: sticky; top: 0; display: grid; justify-items: center }
aside { display: grid; gap: 18px; padding-top: 8px }

@media (width < 900px) {
  .gallery { grid-template-columns: 1fr }
  .table { position: static }
}
