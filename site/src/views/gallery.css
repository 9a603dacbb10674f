.gallery { display: grid; grid-template-columns: 1fr 380px; gap: 12px 28px; align-items: start }
.table { position: sticky; top: 0; display: grid; justify-items: center }
aside { display: grid; gap: 18px; padding-top: 8px }

.segmented, .actions { display: flex; width: 100% }
.segmented button, .actions button { flex: 1 }
.actions { gap: 8px }

.grounds { display: flex; justify-content: space-between; padding: 4px }
.pot { width: 34px; height: 34px }

.tray { display: grid; grid-template-columns: repeat(auto-fill, minmax(56px, 1fr)); gap: 4px }
.tray button { padding: 2px; border-radius: 50%; cursor: pointer; transition: scale 0.15s, opacity 0.15s }
.tray .out { opacity: 0.3; scale: 0.75 }

/* Cancel and the first rows of rods come into view with the legend. */
#tray-legend { outline: none; scroll-margin-block: 70px 200px }

.choosing small { color: var(--ember) }
.choosing .tray { border-radius: 14px; background: #ff9d4214; box-shadow: 0 0 0 1px var(--ember) }

@media (width < 900px) {
  .gallery { grid-template-columns: 1fr }
  .table { position: static }
}
