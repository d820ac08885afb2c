.file-field {
  display: flex;
  flex-wrap: wrap;
  align-items: center;
  gap: 8px;
  padding: 8px 12px;
  border: 1px dashed var(--border);
  border-radius: var(--radius);
}
p { margin: 0; }
.file { display: grid; flex: 1 1 9rem; min-width: 0; font-size: 0.9rem; }
.name { overflow-wrap: anywhere; }
.alert {
  display: flex;
  flex: 1 1 100%;
  flex-wrap: wrap;
  align-items: center;
  justify-content: space-between;
  gap: 8px;
}

@media (max-width: 640px) {
  .file { flex-basis: 100%; }
}
