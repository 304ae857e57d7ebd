.detail { display: block }
/* On the narrowest phones, a long badge passes under the button. */
.adult { align-items: start }
