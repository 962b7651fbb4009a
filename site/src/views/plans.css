.plans { display: grid; grid-template-columns: repeat(3, minmax(0, 1fr)); gap: 1rem; margin: 0; padding: 0; outline: none }
.plan { display: grid }
.switcher { display: none }

@media (width < 60rem) {
  .switcher { --miniature-height: 3.75rem; display: block; margin-bottom: 0.5rem }
  .plans { grid-template-columns: minmax(0, 1fr) }
  .plan:not(.current) { display: none }
}
