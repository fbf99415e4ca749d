/* This hides the "OK" button, and leaves the ×. The top of messages.stet says why. */
.messages :global(.toast button:not(.toast-dismiss)) { display: none }
