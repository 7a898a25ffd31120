/* A long stay scrolls here, so that the choices below it stay in sight. */
.night-prices { max-height: min(19rem, 35dvh) }
.night-prices :global(:is(th, td)) { height: auto; padding-block: 0.25rem }
