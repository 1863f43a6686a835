aside { position: sticky; top: 4.4rem; padding: 0.1rem 0.75rem 0.75rem }
aside :global([role="tabpanel"]) { margin: 0; padding: 0.6rem 0 0 }

/* On a narrow screen the desk floats over the foot of the timeline, if there's the height for it. */
@media (width < 60rem) {
  aside {
    top: auto;
    bottom: 0;
    z-index: 2;
    max-height: var(--floating-height);
    padding-inline: 0.5rem;
    overflow: auto;
    box-shadow: 0 -4px 16px #3a2a4d33;
  }

  .out-of-the-way { position: static }
}

@media (height < 34rem) {
  aside { position: static }
}
