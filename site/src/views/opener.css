.opener { display: grid; gap: 12px; }

textarea {
  width: 100%;
  height: 7rem;
  field-sizing: fixed;
  padding: 14px;
  border-style: dashed;
  font-family: var(--mono);
  resize: none;
}
