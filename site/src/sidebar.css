aside { position: sticky; top: 4.4rem; padding: 0.1rem 0.75rem 0.75rem }
aside :global([role="tabpanel"]) { margin: 0; padding: 0.6rem 0 0 }
